period,measure,category,value,settled,note
2025-Q4,index,,108.3,yes,"The figure 108.3 stands for 108.3070. The published quarterly rate, 0.6 on 107.6, gives 108.2."
2025-Q4,quarterly rate,,0.6,yes,"The figure 0.6 stands for 0.6483. The published index, 107.6 to 108.3, gives 0.7."
2025-Q4,quarterly contribution,Rent,0.5,yes,
2025-Q4,quarterly contribution,Courses,0.1,yes,
2025-Q4,annual rate,,3.3,yes,The figure 3.3 stands for 3.3476. The published quarterly rates compound to 3.2.
2025-Q4,annual contribution,Rent,2.6,yes,
2025-Q4,annual contribution,Courses,0.7,yes,
2025-Q4,group quarterly rate,Education,1.2,yes,
2025-Q4,group annual rate,Education,6.8,yes,The figure 6.8 stands for 6.7542. The published quarterly rates compound to 6.6.
2025-Q4,group quarterly contribution,Education,0.1,yes,
2025-Q4,group annual contribution,Education,0.7,yes,
2025-Q4,group index,Housing,107.5,yes,
2025-Q4,group quarterly rate,Housing,0.6,yes,
2025-Q4,group annual rate,Housing,3.0,yes,The figure 3.0 stands for 2.9551. The published quarterly rates compound to 2.9.
2025-Q4,group quarterly contribution,Housing,0.5,yes,
2025-Q4,group annual contribution,Housing,2.6,yes,
2025-Q4,group index,Services,108.3,yes,"The figure 108.3 stands for 108.3070. The published quarterly rate, 0.6 on 107.6, gives 108.2."
2025-Q4,group quarterly rate,Services,0.6,yes,"The figure 0.6 stands for 0.6483. The published index, 107.6 to 108.3, gives 0.7."
2025-Q4,group annual rate,Services,3.3,yes,The figure 3.3 stands for 3.3476. The published quarterly rates compound to 3.2.
2025,index,,107.0,yes,
2025,annual rate,,3.4,yes,
2025,group annual rate,Education,6.5,yes,
2025,group index,Housing,106.4,yes,"The figure 106.4 stands for 106.3561. The published annual rate, 3.0 on 103.2, gives 106.3."
2025,group annual rate,Housing,3.0,yes,"The figure 3.0 stands for 3.0185. The published index, 103.2 to 106.4, gives 3.1."
2025,group index,Services,107.0,yes,
2025,group annual rate,Services,3.4,yes,
