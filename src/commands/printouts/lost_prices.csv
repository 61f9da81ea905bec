period,measure,category,value,settled,note
2025-Q1,index,,102.9,yes,
2025-Q1,quarterly rate,,1.6,yes,
2025-Q1,quarterly contribution,Food,0.7,yes,
2025-Q1,quarterly contribution,Housing,0.6,yes,
2025-Q1,quarterly contribution,Transport,0.3,yes,
2025-Q1,annual rate,,3.7,yes,
2025-Q1,annual contribution,Food,2.0,yes,
2025-Q1,annual contribution,Housing,1.8,yes,
"2025-Q1","annual contribution","Transport","-0.1","yes",""
2025-Q1,group index,Household,103.7,yes,
2025-Q1,group quarterly rate,Household,1.6,yes,
2025-Q1,group annual rate,Household,4.9,yes,
2025-Q1,group quarterly contribution,Household,1.3,yes,
2025-Q1,group annual contribution,Household,3.8,yes,
2025-Q1,group index,Transport,99.9,yes,
2025-Q1,group quarterly rate,Transport,1.2,yes,
"2025-Q1","group annual rate","Transport","-0.4","yes",""
2025-Q1,group quarterly contribution,Transport,0.3,yes,
"2025-Q1","group annual contribution","Transport","-0.1","yes",""
2025-Q1,group index,Core,102.3,yes,
2025-Q1,group quarterly rate,Core,1.3,yes,
2025-Q1,group annual rate,Core,2.5,yes,
