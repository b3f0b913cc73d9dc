1	Crash cart	2027-01-08 09:30:00+01	{"(EPI-1,\\"{\\"\\"lot 7\\"\\",B2}\\",{0.30},\\"[2026-06-01,2027-06-01)\\")"}
2	Airway kit	\N	{"(ETT-7,\\"{A1,NULL,\\"\\"\\"\\"}\\",,\\"[2026-01-01,2029-01-01)\\")"}
3	Infusion pump	\N	{"(NACL,{},\\"{250,500}\\",empty)"}
