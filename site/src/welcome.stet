// What a visitor sees: a picture of what the app is for, and the form to sign in.
import time { Date }
import ../../share/clashes
import ../../share/line { Depth, Diameter, Line, Plan, Position }
import ../../share/section { Section }
import ../../share/services { Service }
import ../../share/standards { placeholders }
import ../../share/street { Street }
import ./drawing { Thumbnail }
import ./sign_in { SignInForm }
import ./tags { ServiceName }

pub view Welcome() {
  <main class="flow welcome">
    <div class="stack">
      <h1>"Under the New Street"</h1>
      <p>
        "Four services share the ground. See whose lines are too close, and who has to dig first."
      </p>
      <figure class="plate"><Thumbnail section={picture} found={clashes.find(picture)}/></figure>
      <div class="row">
        for service in Service.all { <ServiceName service={service}/> }
      </div>
    </div>
    <SignInForm/>
  </main>
}

// The picture is of no real street.
const picture = Section {
  id: "",
  street: Street { name: "Any street", width: 10, sidewalk: 2, ground: :sand },
  standards: placeholders,
  today: any_day,
  lines: [
    pictured(:power, 1.4, 0.7, 200),
    pictured(:sewer, 5, 2.2, 600),
    pictured(:telephone, 6.2, 0.6, 200),
    pictured(:water, 8.2, 0.9, 300),
  ],
}

const any_day = Date { year: 2027, month: 1, day: 1 }

fn pictured(service: Service, position: Position, depth: Depth, size: Diameter) -> Line {
  plan = Plan { name: service.label, position, depth, size, walls: :sloped, date: any_day }
  Line { id: service.name, service, number: 1, engineer_id: "", engineer: "", plan, laid: none }
}
