// The routes by which controllers describe the mine.
import error
import json { Json }
import server/http { Request, Response, Staff }
import server/verbs { Verbs }
import ./place { Place }
import ./state { database }
import ./units { Grade, Material, Name, Seconds }

pub fn add_routes(edit router: http.Router<Text>) { router.write("PUT /shovels/:name", put_shovel) }

type MaterialName = ore | waste
data ShovelForm is Json { material: MaterialName, grade: Grade?, load_seconds: Seconds }

fn ShovelForm.to_material(self) -> Material {
  match @material {
    :ore => :ore(error.check_field("grade", @grade, "is needed for ore"))
    :waste => {
      error.check(@grade is none, "Waste has no grade.")
      :waste
    }
  }
}

fn put_shovel(caller: Staff<Text>, request: Request, name: Name, form: ShovelForm) -> Response {
  shovel = Place { kind: :shovel(form.to_material()), service_seconds: form.load_seconds }
  database.write(request, caller, (state, _) => {
    state.places.put(name, shovel)
    http.empty(204)
  })
}
