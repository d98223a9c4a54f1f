# expand_contract

Plans an incompatible record change as phases that a live service can roll through.
