Step,Name,V1,V2,V3,V4,V5,V6,V7,V8,V9,V10,V11,V12,V13,V14,V15
10,IDLE,0,0,0,0,0,0,0,0,0,0,0,1,0,1,0
20,HEAT_DIVERT,1,1,1,0,0,0,0,0,0,0,0,1,0,0,0
30,FWD_FLOW,1,1,0,1,1,1,1,0,0,0,0,1,0,0,0
40,RUN_FILL,1,1,0,1,1,1,0,0,0,0,0,1,0,0,1
45,TOP_UP,1,0,0,1,1,0,0,0,0,0,0,1,0,0,0
50,FLUSH,0,0,1,0,0,0,0,1,0,1,0,1,0,0,0
60,CIP_PRE,0,0,0,1,0,0,0,1,0,1,0,0,0,1,0
70,CIP_CAUSTIC,0,1,0,1,0,0,0,1,0,1,0,1,0,1,0
80,CIP_LINE,0,0,0,0,0,0,0,0,1,0,1,0,1,1,0
90,CIP_FINAL,0,0,0,1,0,0,0,1,0,1,0,1,0,1,0
