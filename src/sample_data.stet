// A made-up thermostat, for trying the app out. Two of its faults look alike, and its third guide
// has one of each kind of finding.
import ../share/catalog { Remedy, Symptom }
import ../share/fault { Fault }
import ../share/guide { About, Guide }
import ../share/tree { Question, Step }

pub fn symptoms() -> List<(Text, Symptom)> {
  [
    symptom(
      "blank",
      "Blank screen",
      "Is the screen blank?",
      "Press any button first, in case it's only asleep.",
    ),
    symptom(
      "icon",
      "Low-battery icon",
      "Did you see a battery icon recently?",
      "It flashes in the top right corner.",
    ),
    symptom("power", "Boiler has no power", "Are all the lights on your boiler off?", ""),
    symptom(
      "cold",
      "No heat",
      "Are your radiators cold?",
      "Turn the thermostat up, and wait ten minutes.",
    ),
    symptom(
      "mode",
      "Not in Heat mode",
      "Does the screen say Off or Cool?",
      "The mode is shown under the temperature.",
    ),
    symptom(
      "flame",
      "Flame icon",
      "Is there a flame on the screen?",
      "It means that the thermostat is asking for heat.",
    ),
    symptom("hold", "Hold is showing", "Does the screen say Hold?", ""),
    symptom(
      "reading",
      "Wrong reading",
      "Is the reading more than 2° out?",
      "Leave a thermometer beside it for 15 minutes.",
    ),
    symptom("sun", "Sun or heat on it", "Is it in sunlight, or near a lamp?", ""),
    symptom("wifi", "Wi-Fi icon crossed out", "Is the Wi-Fi icon crossed out?", ""),
    symptom(
      "smell",
      "Burning smell",
      "Can you smell burning?",
      "If you can, switch the heating off at the fuse box first.",
    ),
  ]
}

pub fn remedies() -> List<(Text, Remedy)> {
  [
    safe_remedy("batteries", "Replace the batteries", [
      "Pull the thermostat straight off its wall plate.",
      "Put in two new AA alkaline batteries.",
      "Push it back on, and wait a minute for it to start.",
    ]),
    remedy("breaker", "Reset the circuit breaker", [
      "Find the switch marked Boiler or Heating in your fuse box.",
      "Switch it fully off, and then on.",
      "If it trips again, leave it off and contact support.",
    ]),
    safe_remedy("reseat", "Reseat the thermostat", [
      "Pull the thermostat off its wall plate.",
      "Line up the pins, and press until it clicks.",
    ]),
    remedy("heat", "Switch to Heat mode", [
      "Press Mode until the screen says Heat.",
      "Set it 2° above the room's temperature.",
    ]),
    safe_remedy("boiler", "Reset the boiler", [
      "Hold the boiler's Reset button for five seconds.",
      "Wait ten minutes for the radiators to warm.",
    ]),
    remedy("resume", "Cancel the hold", ["Press Menu, and choose Resume schedule."]),
    remedy("shade", "Shade the thermostat", [
      "Move any lamp away, and keep the sun off it.",
      "Give it an hour to settle.",
    ]),
    remedy("calibrate", "Calibrate the sensor", [
      "Press Menu, and choose Settings and then Offset.",
      "Turn the dial until it matches your thermometer.",
    ]),
    remedy("reconnect", "Reconnect to Wi-Fi", [
      "Press Menu, and choose Network.",
      "Pick your network, and enter its password.",
    ]),
  ]
}

pub fn faults() -> List<Fault> {
  [
    Fault {
      name: "Flat batteries",
      remedy_id: "batteries",
      always: ["blank", "icon"],
      sometimes: ["cold"],
    },
    Fault { name: "Tripped breaker", remedy_id: "breaker", always: ["blank", "power", "cold"] },
    Fault { name: "Loose faceplate", remedy_id: "reseat", always: ["blank"], sometimes: ["cold"] },
    Fault {
      name: "Scorched terminal",
      note: "A fire risk. Always send a technician.",
      always: ["smell"],
      sometimes: ["blank", "cold"],
      is_dangerous: true,
    },
    Fault { name: "Wrong mode", remedy_id: "heat", always: ["cold", "mode"] },
    Fault { name: "Boiler lockout", remedy_id: "boiler", always: ["cold", "flame"] },
    Fault { name: "Failed relay", note: "The unit has to be replaced.", always: ["cold", "flame"] },
    Fault { name: "Forgotten hold", remedy_id: "resume", always: ["hold"], sometimes: ["cold"] },
    Fault {
      name: "Sun on the sensor",
      remedy_id: "shade",
      always: ["reading", "sun"],
      sometimes: ["cold"],
    },
    Fault { name: "Sensor drift", remedy_id: "calibrate", always: ["reading"] },
    Fault { name: "Lost Wi-Fi", remedy_id: "reconnect", always: ["wifi"] },
  ]
}

pub fn guides() -> List<Guide> {
  support = Step.end(:referral)
  blank = ask("power", cure("breaker"), ask("icon", cure("batteries"), cure("reseat")))
  settings =
    ask("mode", cure("heat"), ask("hold", cure("resume"), ask("sun", cure("shade"), support)))
  reading = ask("wifi", cure("reconnect"), cure("calibrate"))
  [
    Guide {
      about: About {
        title: "My screen is blank",
        summary: "Nothing shows, and the buttons do nothing.",
      },
      root: ask("smell", support, ask("blank", blank, support)),
    },
    Guide {
      about: About {
        title: "My heating won't come on",
        summary: "The house is cold, however high you set it.",
      },
      root: ask("smell", support, ask("blank", blank, settings)),
    },
    Guide {
      about: About {
        title: "The temperature looks wrong",
        summary: "It doesn't match how the room feels.",
      },
      root: ask("reading", reading, ask("hold", cure("resume"), :end(:unfinished))),
    },
  ]
}

fn symptom(id: Str, name: Str, wording: Str, hint: Str) -> (Text, Symptom) {
  (id, Symptom { name, wording, hint })
}

fn remedy(id: Str, name: Str, steps: [Str]) -> (Text, Remedy) {
  (id, Remedy { name, instructions: steps.join("\n") })
}

fn safe_remedy(id: Str, name: Str, steps: [Str]) -> (Text, Remedy) {
  (id, Remedy { ..remedy(id, name, steps).1, is_safe_to_try: true })
}

fn ask(symptom_id: Str, yes: Step, no: Step) -> Step {
  (_, asked) = symptoms().first_where(it => it.0 == symptom_id) else panic("it's listed above")
  :ask(Question { symptom_id, wording: asked.wording, hint: asked.hint }, yes, no)
}

fn cure(remedy_id: Str) -> Step { :end(:remedy(remedy_id)) }
