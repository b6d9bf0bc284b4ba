
1728901648 13323 30 2 6026
