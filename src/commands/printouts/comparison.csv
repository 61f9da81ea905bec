period,measure,category,earlier,later,difference,revision,base year,rounding,cause
2024-Q1,index,,97.6,97.6,0.0000,0.0000,0.0000,0.0000,unchanged
2024-Q2,index,,99.4,99.4,0.0000,0.0000,0.0000,0.0000,unchanged
2024-Q2,quarterly rate,,1.8,1.8,0.0000,0.0000,0.0000,0.0000,unchanged
2024-Q2,quarterly contribution,Food,1.2,1.2,0.0000,0.0000,0.0000,0.0000,unchanged
2024-Q2,quarterly contribution,Rent,0.6,0.6,0.0000,0.0000,0.0000,0.0000,unchanged
2024-Q3,index,,100.6,100.6,0.0000,0.0000,0.0000,0.0000,unchanged
2024-Q3,quarterly rate,,1.2,1.2,0.0000,0.0000,0.0000,0.0000,unchanged
2024-Q3,quarterly contribution,Food,0.9,0.9,0.0000,0.0000,0.0000,0.0000,unchanged
2024-Q3,quarterly contribution,Rent,0.3,0.3,0.0000,0.0000,0.0000,0.0000,unchanged
2024-Q4,index,,102.5,102.5,0.0000,0.0000,0.0000,0.0000,unchanged
2024-Q4,quarterly rate,,1.9,1.9,0.0000,0.0000,0.0000,0.0000,unchanged
2024-Q4,quarterly contribution,Food,0.9,0.9,0.0000,0.0000,0.0000,0.0000,unchanged
2024-Q4,quarterly contribution,Rent,1.0,1.0,0.0000,0.0000,0.0000,0.0000,unchanged
"2025-Q1","index","","103.4","103.4","0.0000","0.0144","0.0000","-0.0144","revision hidden by rounding"
"2025-Q1","quarterly rate","","1.0","1.0","0.0000","0.0141","0.0000","-0.0141","revision hidden by rounding"
"2025-Q1","quarterly contribution","Food","0.5","0.5","0.0000","0.0141","0.0000","-0.0141","revision hidden by rounding"
2025-Q1,quarterly contribution,Rent,0.5,0.5,0.0000,0.0000,0.0000,0.0000,unchanged
"2025-Q1","annual rate","","6.0","6.0","0.0000","0.0148","0.0000","-0.0148","revision hidden by rounding"
2025-Q1,annual contribution,Food,3.4,3.5,0.1000,0.0148,0.0000,0.0852,"small revision, mostly rounding"
"2025-Q1","annual contribution","Rent","2.6","2.5","-0.1000","0.0000","0.0000","-0.1000","rounding"
2024,index,,100.0,100.0,0.0000,0.0000,0.0000,0.0000,unchanged
2025-Q2,index,,,105.4,,,,,added
2025-Q2,quarterly rate,,,1.8,,,,,added
2025-Q2,quarterly contribution,Food,,0.9,,,,,added
2025-Q2,quarterly contribution,Rent,,0.9,,,,,added
2025-Q2,annual rate,,,6.0,,,,,added
2025-Q2,annual contribution,Food,,3.2,,,,,added
2025-Q2,annual contribution,Rent,,2.8,,,,,added
