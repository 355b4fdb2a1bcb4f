// A browser may clear a site that hasn't been used for a while, unless it has agreed to keep it.
import browser
import ./state/store

// It's a port so that tests can see the request, and choose the answer.
pub port Keeper {
  ask_to_keep_storage() within forever -> agreed | refused
}

pub data BrowserKeeper {}

pub BrowserKeeper is Keeper {
  fn ask_to_keep_storage(self) -> Keeper.ask_to_keep_storage {
    // A page that isn't on https has no `navigator.storage`.
    has_agreed = await navigator.storage.persist() catch _ { false }
    if has_agreed { :agreed } else { :refused }
  }
}

// Some browsers put the question to the person, so it waits until there's something to lose.
task ask_to_keep_the_diary {
  run while not store.is_sample

  _ = await Keeper.ask_to_keep_storage()
}
