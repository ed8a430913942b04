// The team's cars.
import error
import json { Json }
import sql { Row }
import server/db { Page, Tx }
import server/http { Created, SignedIn }
import server/owned
import server/row_ids { Id }
import server/verbs { Verbs }
import ./access { Cars, Chief, Person }
import ./names { Name }
import ./retries

pub fn add_routes(edit router: http.Router<Person>) {
  retries.change(edit router, "POST /cars", add_car)
  router.read("GET /cars", list_cars)
}

data NewCar is Json { name: Name }
data Car is Json, Row { id: Id<Cars>, name: Text }

fn add_car(chief: Chief, edit tx: Tx, new: NewCar) -> Created<Car> {
  Created(
    tx.execute_one<Car>("""
      insert into {access.cars_for(chief)} (name) values ({new.name})
      on conflict (name) do nothing returning *
      """)
      else fail error.conflict("There's already a car with that name.", code: "name_taken")
  )
}

fn list_cars(_: SignedIn<Person>, paging: owned.Wanted<500>) -> Page<Car> {
  db.page<Car>(access.cars(), "name", paging.page())
}
