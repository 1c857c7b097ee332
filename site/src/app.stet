import ./story/scenery
import ./story/town
import ./street/street { Street }

view Page() {
  <main>
    <h1>"Before the Correction Dries"</h1>
    <Street looks={scenery.street(town.as_found().ink)}/>
  </main>
}
