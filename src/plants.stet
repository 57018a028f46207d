// Reading the studbook.
import fields
import server/backend { User }
import ./access
import ./records { PlantId }
import ./state { State }

pub data PlantRow { key id: PlantId, name: Text, place: Text }

pub PlantRow is fields.Fields

export query list(user: User, db: State) -> List<PlantRow> {
  _ = access.viewer(user)
  db.plants.all()
    .to_list()
    .map(((id, plant)) => PlantRow { id, name: plant.name, place: plant.place })
}
