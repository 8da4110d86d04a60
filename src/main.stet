// Last Sleds Before the Thaw: a hauling race over melting roads.
import ./valley { Road }

fn main() {
  for road in Road.all { Console.print(road.title()) }
}
