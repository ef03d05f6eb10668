
1962278418 50785 452 2 549
