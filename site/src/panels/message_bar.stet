// The strip under the map, which says what just happened.
import ../play
import ../story
import ./controls { Controls }

pub view MessageBar() {
  live message = story.tell(play.shift, play.station, play.event)

  <div class="message-bar tone-{@message.tone.name}">
    <p class="message" role="status">
      <strong>{@message.headline}</strong>
      <span>{@message.detail}</span>
    </p>
    <Controls/>
  </div>
}
