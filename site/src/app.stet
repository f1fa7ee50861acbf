import ./caption { Caption }
import ./panel { Panel }
import ./poster { Poster }
import ./stage { Stage }

view Page() {
  <main class="studio dark">
    <header><h1>"Shadow of the Junk Pile"</h1></header>
    <div class="stage"><Stage/></div>
    <Caption/>
    <div class="bill"><Poster/></div>
    <Panel/>
  </main>
}
