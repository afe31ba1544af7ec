// The first screen, with the user's picnics and a form to host another.
import ./layout { Field, Layout }
import ../../share/county
import ../../src/hosting
import ../../src/picnics

view HomeScreen() at "/" in Layout {
  live picnics = await Server.picnics.mine()

  <button on.click={Server.sign_out("/")}>"Sign out"</button>
  <form
    on.submit={
      _ = await Server.hosting.create(county.scattered(:small, Random.below(1 << 30)), form)
    }
  >
    <Field label="Name of the picnic" name="title" required/>
    <button class="primary">"Host a picnic"</button>
  </form>
  <ul class="list">
    for picnic in @picnics { <li>{picnic.title}</li> }
  </ul>
}
