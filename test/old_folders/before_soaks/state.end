
868733967 3365 13 2 2200
