person,avoid
ann,dan
