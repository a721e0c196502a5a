Program,2021,2022,2023
Arts,977,303,761
Heritage,x,10,161
Sport,670,205,538
Youth,x,446,0
Total,"2,205",964,"1,460"
