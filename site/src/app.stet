import ./board { Board }
import ./reaches { reaches }
import ./scene { Scene }

view Page() {
  <main>
    <h1>"Counting the River Swans"</h1>
    <Board scene={Scene(reaches[0].start())} chosen_boat={0}/>
  </main>
}
