Kind,Name,Place,Purpose
raw,Raw silo,2:6
rinse,Rinse tank,2:11
cleaning,Caustic tank,2:15
product,Product tank,30:6
filler,Carton filler,30:14
drain,Divert,16:10
drain,Wash return,25:12
drain,Drain,24:15

valve,V1,5:6,Silo outlet
pasteurizer,V2,12:6,Pasteurizer hot water
valve,V3,16:8,Divert
valve,V4,19:6,Forward flow
valve,V5,27:6,Tank inlet
valve,V6,11:1,Bypass inlet
valve,V7,19:1,Bypass outlet
valve,V8,5:11,Rinse water supply
valve,V9,5:15,Caustic supply
valve,V10,8:9,Wash to pasteurizer
valve,V11,13:13,Wash block
valve,V12,21:15,Wash bleed
valve,V13,22:11,Wash to transfer line
valve,V14,25:9,Wash return
valve,V15,30:10,Filler feed

pipe,Silo line,2:6 5:6
pipe,Raw feed,5:6 12:6
pipe,Raw feed,8:6 8:1 11:1
pipe,Raw feed,8:6 8:9
pipe,Bypass,11:1 19:1
pipe,Holding tube,12:6 19:6
pipe,Holding tube,16:6 16:8
pipe,Divert line,16:8 16:10
pipe,Transfer line,19:6 27:6
pipe,Transfer line,19:1 22:1 22:6 22:11
pipe,Transfer line,25:6 25:9
pipe,Tank line,27:6 30:6 30:10
pipe,Filler line,30:10 30:14
pipe,Water line,2:11 5:11
pipe,Caustic line,2:15 5:15
pipe,Wash header,8:9 8:15 5:15
pipe,Wash header,5:11 8:11
pipe,Wash header,8:13 13:13
pipe,Wash spur,13:13 22:13 22:11
pipe,Wash spur,18:13 18:15 21:15
pipe,Bleed line,21:15 24:15
pipe,Return line,25:9 25:12
