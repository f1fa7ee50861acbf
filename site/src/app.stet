import ./caption { Caption }
import ./masthead { Masthead }
import ./panel { Panel }
import ./poster { Poster }
import ./stage { Stage }

view Page() {
  <main class="studio dark">
    <Masthead/>
    <div class="stage"><Stage/></div>
    <Caption/>
    <div class="bill"><Poster/></div>
    <Panel/>
  </main>
}
