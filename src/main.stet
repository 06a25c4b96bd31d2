// splice [OPTIONS]
import ./lattice

fn main() { Console.print("the crystal has {lattice.site_count} sites") }
