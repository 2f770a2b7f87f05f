fn main() { Console.print("THE DAY THE ANTS FLY") }
