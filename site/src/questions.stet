// The two questions that come before a step that can't be undone. app.stet claims that neither
// step is taken without a yes.
import widgets/dialog
import ./home { Animal }
import ./light
import ./navigation

pub action ask_to_start_new_night() {
  skip if running

  is_sure = await dialog.confirm(
    "Start a new night?",
    detail: "Every animal but the rabbit will fade away, and the album will be emptied.",
    accept: "Start again",
    is_destructive: true,
  )

  if not is_sure { return }
  home.start_new_night()
  navigation.go_walking()
}

pub action ask_to_let_go(animal: Animal) {
  skip if running

  warning = if home.is_only_one(animal) {
    "{animal.name} is the only {animal.look.species.title}. "
  } else {
    ""
  }

  is_sure = await dialog.confirm(
    "Let {animal.name} go?",
    detail: "{warning}This can’t be undone.",
    accept: "Say goodbye",
    decline: "Keep {animal.name}",
    is_destructive: true,
  )

  if is_sure { home.say_goodbye(animal) }
}

live is_last_of_its_kind = home.is_only_one(light.animal)

// Another tab may let that animal go, start a new night, or change whether it's the only one.
task withdraw_stale_question {
  restart on light.animal, @is_last_of_its_kind

  ask_to_let_go.stop()
}
