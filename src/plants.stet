// Reading the studbook.
import fields
import server/backend { User }
import ./records { PlantId }
import ./state { State }

pub data PlantRow { key id: PlantId, name: Text, place: Text }

pub PlantRow is fields.Fields

export query list(_: User, db: State) -> List<PlantRow> {
  db.plants.all()
    .to_list()
    .map(((id, plant)) => PlantRow { id, name: plant.name, place: plant.place })
}
