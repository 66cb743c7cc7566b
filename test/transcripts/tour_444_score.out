TOUR 444
1. easy: solved, spent 0, par 6
2. easy: solved, spent 0, par 5
3. normal: solved, spent 0, par 6
4. normal: solved, spent 0, par 6
5. hard: solved, spent 0, par 6
Solved 5 of 5, purse 34.

