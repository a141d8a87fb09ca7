import ./call_pad { CallPad }
import ./house_picture { HousePicture }
import ./session

view Page() {
  <div class="page dark">
    <header>
      <h1><img src="/stone.svg" alt=""/>"Hang the Score"</h1>
    </header>
    <main>
      <div class="house-area"><HousePicture house={session.drill.current.house}/></div>
      <div class="coach-area panel">
        if session.drill.stage == :counting {
          tried = session.drill.current.wrong_calls.map(wrong => wrong.call)
          <CallPad tried={tried} on.call={session.call(value)}/>
        } else {
          <h2>{session.drill.score().label()}</h2>
        }
      </div>
    </main>
  </div>
}
