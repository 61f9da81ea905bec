period,measure,category,value,settled,note
2024-Q1,index,,98.2,yes,
2024-Q2,index,,99.2,yes,
2024-Q2,quarterly rate,,1.0,yes,
2024-Q2,quarterly contribution,Rent,0.6,yes,
2024-Q2,quarterly contribution,"Food, drink",0.4,yes,
2024-Q3,index,,100.7,yes,
2024-Q3,quarterly rate,,1.5,yes,
2024-Q3,quarterly contribution,Rent,0.3,yes,
2024-Q3,quarterly contribution,"Food, drink",1.2,yes,
2024-Q4,index,,101.9,yes,"The figure 101.9 stands for 101.8526. The published quarterly rate, 1.1 on 100.7, gives 101.8."
2024-Q4,quarterly rate,,1.1,yes,"The figure 1.1 stands for 1.1410. The published index, 100.7 to 101.9, gives 1.2."
2024-Q4,quarterly contribution,Rent,0.9,yes,"The figure 0.9 stands for 0.9511. It's moved from 1.0, so that the contributions add up."
2024-Q4,quarterly contribution,"Food, drink",0.2,yes,
2024,index,,100.0,yes,
