fn main() { Console.print("First to Rise") }
