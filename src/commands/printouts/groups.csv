period,measure,category,value,settled,note
2024-Q1,index,,98.5,yes,
2024-Q1,group index,Food,96.7,yes,
2024-Q1,group index,Rent,98.7,yes,
2024-Q1,group index,Energy,100.0,yes,
2024-Q1,group index,Core,98.4,yes,
2024-Q2,index,,98.8,yes,
2024-Q2,quarterly rate,,0.3,yes,
2024-Q2,quarterly contribution,Bread,0.3,yes,
2024-Q2,quarterly contribution,Rent,0.4,yes,"The figure 0.4 stands for 0.4550. It's moved from 0.5, so that the contributions add up."
2024-Q2,quarterly contribution,Fruit,0.3,yes,
"2024-Q2","quarterly contribution","Power","-0.7","yes",""
2024-Q2,group index,Food,98.9,yes,
2024-Q2,group quarterly rate,Food,2.3,yes,
2024-Q2,group quarterly contribution,Food,0.6,yes,
2024-Q2,group index,Rent,99.6,yes,
2024-Q2,group quarterly rate,Rent,0.9,yes,
2024-Q2,group quarterly contribution,Rent,0.4,yes,"The figure 0.4 stands for 0.4550. It's moved from 0.5, so that the contributions add up."
2024-Q2,group index,Energy,96.8,yes,
"2024-Q2","group quarterly rate","Energy","-3.2","yes",""
"2024-Q2","group quarterly contribution","Energy","-0.7","yes",""
2024-Q2,group index,Core,99.5,yes,
2024-Q2,group quarterly rate,Core,1.1,yes,
2024-Q3,index,,100.5,yes,"The figure 100.5 stands for 100.5476. The published quarterly rate, 1.8 on 98.8, gives 100.6."
2024-Q3,quarterly rate,,1.8,yes,"The figure 1.8 stands for 1.7731. The published index, 98.8 to 100.5, gives 1.7."
2024-Q3,quarterly contribution,Bread,0.4,yes,
2024-Q3,quarterly contribution,Rent,0.3,yes,
2024-Q3,quarterly contribution,Fruit,0.7,yes,
2024-Q3,quarterly contribution,Power,0.4,yes,
2024-Q3,group index,Food,103.2,yes,
2024-Q3,group quarterly rate,Food,4.3,yes,
2024-Q3,group quarterly contribution,Food,1.1,yes,
2024-Q3,group index,Rent,100.1,yes,
2024-Q3,group quarterly rate,Rent,0.5,yes,
2024-Q3,group quarterly contribution,Rent,0.3,yes,
2024-Q3,group index,Energy,98.6,yes,"The figure 98.6 stands for 98.5714. The published quarterly rate, 1.8 on 96.8, gives 98.5."
2024-Q3,group quarterly rate,Energy,1.8,yes,"The figure 1.8 stands for 1.8450. The published index, 96.8 to 98.6, gives 1.9."
2024-Q3,group quarterly contribution,Energy,0.4,yes,
2024-Q3,group index,Core,100.5,yes,
2024-Q3,group quarterly rate,Core,1.0,yes,
2024-Q4,index,,102.1,yes,
2024-Q4,quarterly rate,,1.6,yes,
"2024-Q4","quarterly contribution","Bread","-0.1","yes",""
2024-Q4,quarterly contribution,Rent,0.8,yes,
"2024-Q4","quarterly contribution","Fruit","-0.5","yes","The figure -0.5 stands for -0.4427. It's moved from -0.4, so that the contributions add up."
2024-Q4,quarterly contribution,Power,1.4,yes,
"2024-Q4","group index","Food","101.1","yes","The figure 101.1 stands for 101.0982. The published quarterly rate, -2.1 on 103.2, gives 101.0."
"2024-Q4","group quarterly rate","Food","-2.1","yes","The figure -2.1 stands for -2.0682. The published index, 103.2 to 101.1, gives -2.0."
"2024-Q4","group quarterly contribution","Food","-0.6","yes","The figure -0.6 stands for -0.5407. It's moved from -0.5, so that the contributions add up."
2024-Q4,group index,Rent,101.6,yes,
2024-Q4,group quarterly rate,Rent,1.5,yes,
2024-Q4,group quarterly contribution,Rent,0.8,yes,
2024-Q4,group index,Energy,104.6,yes,"The figure 104.6 stands for 104.6429. The published quarterly rate, 6.2 on 98.6, gives 104.7."
2024-Q4,group quarterly rate,Energy,6.2,yes,"The figure 6.2 stands for 6.1594. The published index, 98.6 to 104.6, gives 6.1."
2024-Q4,group quarterly contribution,Energy,1.4,yes,
2024-Q4,group index,Core,101.5,yes,
2024-Q4,group quarterly rate,Core,1.0,yes,
2025-Q1,index,,104.2,yes,"The figure 104.2 stands for 104.1781. The published quarterly rate, 2.0 on 102.1, gives 104.1."
2025-Q1,quarterly rate,,2.0,yes,"The figure 2.0 stands for 1.9875. The published index, 102.1 to 104.2, gives 2.1."
2025-Q1,quarterly contribution,Bread,0.6,yes,
2025-Q1,quarterly contribution,Rent,0.4,yes,
2025-Q1,quarterly contribution,Fruit,0.5,yes,
2025-Q1,quarterly contribution,Power,0.5,yes,
2025-Q1,annual rate,,5.8,yes,
2025-Q1,annual contribution,Bread,1.3,yes,"The figure 1.3 stands for 1.2392. It's moved from 1.2, so that the contributions add up."
2025-Q1,annual contribution,Rent,1.9,yes,
2025-Q1,annual contribution,Fruit,1.0,yes,
2025-Q1,annual contribution,Power,1.6,yes,
2025-Q1,group index,Food,105.1,yes,
2025-Q1,group quarterly rate,Food,4.0,yes,
2025-Q1,group annual rate,Food,8.7,yes,The figure 8.7 stands for 8.6887. The published quarterly rates compound to 8.6.
2025-Q1,group quarterly contribution,Food,1.1,yes,
2025-Q1,group annual contribution,Food,2.3,yes,"The figure 2.3 stands for 2.2465. It's moved from 2.2, so that the contributions add up."
2025-Q1,group index,Rent,102.3,yes,
2025-Q1,group quarterly rate,Rent,0.7,yes,
2025-Q1,group annual rate,Rent,3.6,yes,
2025-Q1,group quarterly contribution,Rent,0.4,yes,
2025-Q1,group annual contribution,Rent,1.9,yes,
2025-Q1,group index,Energy,107.5,yes,"The figure 107.5 stands for 107.5000. The published quarterly rate, 2.7 on 104.6, gives 107.4."
2025-Q1,group quarterly rate,Energy,2.7,yes,"The figure 2.7 stands for 2.7304. The published index, 104.6 to 107.5, gives 2.8."
2025-Q1,group annual rate,Energy,7.5,yes,
2025-Q1,group quarterly contribution,Energy,0.5,yes,
2025-Q1,group annual contribution,Energy,1.6,yes,
2025-Q1,group index,Core,103.0,yes,
2025-Q1,group quarterly rate,Core,1.5,yes,
2025-Q1,group annual rate,Core,4.7,yes,
2024,index,,100.0,yes,
2024,group index,Food,100.0,yes,
2024,group index,Rent,100.0,yes,
2024,group index,Energy,100.0,yes,
2024,group index,Core,100.0,yes,
