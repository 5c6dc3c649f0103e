# Nothing says which way a sum groups.
sum -> sum "+" sum | "n"
