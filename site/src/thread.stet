// The private messages between an instrument's customer and the engineers.
import avatar { Avatar }
import icons { Icon }
import widgets/relative_time { RelativeTime }
import ../../share/lander { Instrument }
import ../../src/messages { Message }

pub view Thread(instrument: Instrument) {
  live found = Server.messages.thread(instrument.id)

  <div class="stack thread">
    <p class="muted quantity">
      <Icon name={icons.lock}/>
      "Only {instrument.customer} and the lander company's engineers can read these."
    </p>
    for i, message in @found else [] key i { <Bubble message={message}/> }
    <form
      on.submit={
        await Server.messages.send(instrument.id, form)
        form.reset()
      }
    >
      <textarea
        name="text"
        aria-label="Message"
        placeholder="Write a message"
        rows="2"
        required
      ></textarea>
      <footer><button>"Send"</button></footer>
    </form>
  </div>
}

view Bubble(message: Message) {
  <div class="message">
    <Avatar name={message.author}/>
    <div>
      <b>"{message.author} "</b>
      <small class="muted"><RelativeTime at={message.at} is_past={true}/></small>
      <p>{message.text}</p>
    </div>
  </div>
}
