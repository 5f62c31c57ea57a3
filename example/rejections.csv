lead,on
A1,2026-02-10
A2,2026-03-25
