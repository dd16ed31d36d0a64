import ./agenda { all_jobs }
import ./fixtures { ada, ben, cleo, dev, dishes, small_house }
import ./people { Trip }

// The jobs are worth 8, 2 and 1 points, in that order.
fn dealt(balances: [Int], ruts: [Rut] = []) -> List<PersonId?> {
  among = List.filled_by(balances.size, i => Candidate { id: PersonId(i), balance: balances[i] })
  deal(all_jobs(small_house(0), 0), among, ruts).map(offer => offer.to)
}

test "earlier offers count as carried" {
  expect dealt([0, -900]) == [ben, ben, ada]
  expect dealt([0, -700]) == [ben, ada, ben]
}

test "nothing is offered in an empty house" { expect dealt([]) == [none, none, none] }

test "a rut settles a tie, but doesn't outweigh being behind" {
  rut = Rut { duty: :room(:bathroom), room: :bathroom, person: ada, taken: 4, out_of: 4 }
  expect dealt([0, 0], ruts: [rut])[0] == ben
  expect dealt([-1, 0], ruts: [rut])[0] == ada
}

test "someone who's away isn't a candidate, however far behind they are" {
  var house = small_house(0)
  _ = house.record(dishes, [ada, ben], -1)
  house.change_person(dev, :add_trip(Trip { first: 0, last: 0 }))
  among = candidates(house, 0)
  expect among.map(one => (one.id, one.balance)) == [(ada, 50), (ben, 50), (cleo, -50)]
  expect relief_for(
    Rut { duty: :room(:hall), room: :hall, person: ada, taken: 4, out_of: 4 },
    among,
  ) == cleo
  expect relief_for(
    Rut { duty: :room(:hall), room: :hall, person: cleo, taken: 4, out_of: 4 },
    among,
  ) == ada
}
