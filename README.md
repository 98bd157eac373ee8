# Clauses Changed From Afar

A contract broker that tells each lawyer when their clause is affected by an edit to a definition, or to another clause that it relies on.
