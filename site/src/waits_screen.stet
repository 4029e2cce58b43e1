// The markets that fruit is sold to.
import ../../src/waits
import ./layout { Shell }
import ./parts { Field }

view WaitsScreen() at "/waits" in Shell {
  live markets = await Server.waits.markets()

  <title>"Markets"</title>
  <h1>"Markets"</h1>
  <ul class="list">
    for name in @markets { <li>{name}</li> }
  </ul>
  <form
    on.submit={
      await Server.waits.add_market(form)
      form.reset()
    }
  >
    <Field label="Name" name="name" required/>
    <button class="primary">"Add market"</button>
  </form>
}
