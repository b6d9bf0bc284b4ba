
2327680776 26675 86 2 6162
