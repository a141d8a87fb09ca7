import ./coach { Coach }
import ./house_picture { HousePicture }
import ./scoreboard { Scoreboard }
import ./session

view Page() {
  <div class="page dark">
    <header>
      <h1><img src="/stone.svg" alt=""/>"Hang the Score"</h1>
    </header>
    <main>
      <div class="house-area"><HousePicture house={session.drill.current.house}/></div>
      <div class="coach-area"><Coach drill={session.drill}/></div>
      <div class="board-area">
        <Scoreboard
          board={session.drill.board}
          is_open={session.drill.stage == :hanging}
          on.hang={session.hang(value)}
        />
      </div>
    </main>
  </div>
}
