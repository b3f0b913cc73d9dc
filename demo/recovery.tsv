1	Crash\040cart	2027-01-08 08:30:00+00	{ "(\\"EPI-1\\",{lot 7\\\\,B2},{.3},\\"[2026-06-01,2027-05-31]\\")" }
2	Airway kit	\N	{"(ETT-7,\\"{A1,\\"\\"NULL\\"\\",NULL}\\",,\\"[2026-01-01,2028-01-01)\\")"}
3	Infusion pump	\N	{"(NACL,{},\\"{250,5O0}\\",empty)"}
