
2594925480 8976 17 2 7404
