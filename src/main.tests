// Scenes run the real main on a simulated network, disk and clock.
import server/rules
import server/scenarios
import server/store
import ./helpers/office { open_office }  // so that stet eval has it
import ./records { Bridge, BridgeNumber }

// Starts the server and runs a scene.
pub fn play(scene: fn()) { play_in_zone("UTC0", scene) }

pub fn play_in_zone(zone: Str, scene: fn()) {
  scenarios.run(main, settings: settings_for(zone), scene)
}

fn settings_for(zone: Str) -> List<Text> {
  [
    "TZ={zone}",
    "ADMIN_EMAIL=admin@example.com",
    "ADMIN_PASSWORD=a-password",
    "SMTP={scenarios.mail_relay_address("smtp")}",
    "MAIL_FROM=app@example.com",
    "SITE_URL=https://app.example",
  ]
}

// ## An earlier release

// The list as the first release kept it, with no rule against both "B 1" and "B1".
type EarlierState { bridges: store.Table<Text, Bridge> = store.Table() }

EarlierState is store.Tables

EarlierState is saved_state.Stored {
  fn rules(_before: EarlierState, _after: EarlierState, edit _tx: saved_state.Tx) {}
}

// Starts the server on a list that an earlier release saved. The bridge that has the first number
// is called "Creek 0", and its id is "0". The scene can't restart the server.
pub fn play_after_upgrade(numbers: [BridgeNumber], scene: fn()) {
  scenarios.run(() => {
    save_earlier_list(numbers)
    main()
  }, settings: settings_for("UTC0"), scene)
}

fn save_earlier_list(numbers: [BridgeNumber]) {
  earlier = saved_state.Database<EarlierState>.new()
  with saved_state.Store = earlier.open() {
    earlier.change(rules.no_caller(), (list, _) => {
      for i, number in numbers {
        list.bridges.insert("{i}", Bridge { name: "Creek {i}", number, route: "", county: "" })
      }
    })
  }
}
