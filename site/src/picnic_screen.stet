// One picnic, from gathering its guests to its result.
import router
import tab
import widgets/dialog
import ../../src/guests
import ../../src/hosting
import ../../src/picnics
import ./gathering { Gathering }
import ./layout { Shell }
import ./playing { Playing }
import ./small_talk { SmallTalk }

view PicnicScreen(id: Text) at "/picnics/{id}" in Shell {
  live picnic = await Server.picnics.one(id)

  // A hidden tab doesn't follow changes, but its title should still say when it's your turn.
  task watch_while_hidden {
    run while not tab.visible and @picnic.stage is not :finished(_)

    loop {
      await sleep(10s)
      Server.refresh()
    }
  }

  <title>{@picnic.title}</title>
  <main class="picnic-screen">
    <header class="row">
      <h1>{@picnic.title}</h1>
      if @picnic.stage is not :finished(_) {
        if @picnic.is_host { <CallOffButton id={id}/> } else { <LeaveButton id={id}/> }
      }
    </header>
    if @picnic.stage is :gathering {
      <Gathering picnic={@picnic}/>
    } else {
      <Playing picnic={@picnic}/>
    }
    <SmallTalk id={id}/>
  </main>
}

view CallOffButton(id: Str) {
  <button
    class="ghost small end"
    on.click={
      detail = "It will be gone for everyone, with no result."
      if await dialog.confirm(
        "Call off this picnic?",
        detail: detail,
        accept: "Call it off",
        is_destructive: true,
      ) {
        await Server.hosting.call_off(id)
        router.push("/")
      }
    }
  >
    "Call off"
  </button>
}

view LeaveButton(id: Str) {
  <button
    class="ghost small end"
    on.click={
      detail = "If play has begun, the computer takes over your seat, and you can't come back."
      if await dialog.confirm(
        "Leave this picnic?",
        detail: detail,
        accept: "Give up my seat",
        is_destructive: true,
      ) {
        await Server.guests.leave(id)
        router.push("/")
      }
    }
  >
    "Leave"
  </button>
}
