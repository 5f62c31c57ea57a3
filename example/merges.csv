lead,same_as,on
A3,A2,2026-02-12
