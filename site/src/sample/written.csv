Step,Name,Open
1,Standby,V12
2,Warm up on divert,V1 V2 V3 V12
3,Forward flow to tank,V1 V2 V4 V5 V12
4,Run and fill cartons,V1 V2 V4 V5 V7 V12 V15
5,Flush to divert,V3 V8 V10 V12
6,Pre-rinse,V4 V8 V10 V12 V14
7,Caustic wash,V2 V4 V9 V10 V12 V14
8,Wash the bypass,V6 V7 V9 V10 V12 V14
9,Wash transfer line,V5 V9 V11 V13 V14
10,Final rinse,V4 V8 V10 V12 V14
