// Refusing a query's parameter that its route doesn't take.
