9	Spare cart	\N	{}
3	Infusion pump	\N	{"(NACL,{},\\"{250,550}\\",empty)"}
1	Crash\040cart	2027-01-08 08:30:00+00	{ "(\\"EPI-1\\",{lot 7\\\\,B2},{.3},\\"[2026-06-01,2027-05-31]\\")" }
