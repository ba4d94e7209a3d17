// One trackway.
import icons { Icon }
import ../../src/account
import ../../src/trackways
import ./layout { Shell }
import ./trackway_form { EditTrackwayDialog }

view TrackwayScreen(id: Text) at "/trackways/{id}" in Shell {
  live details = await Server.trackways.details_of(id)
  live me = await Server.account.me()
  var is_editing = false

  <title>{@details.name}</title>
  <header>
    <hgroup><h1>{@details.name}</h1><p>{@details.animal}</p></hgroup>
    if @me.is_scientist {
      <button class="ghost" on.click={@is_editing = true}><Icon name={icons.pencil}/>"Edit"</button>
    }
  </header>
  if not @details.directions.is_blank() {
    <p class="directions"><Icon name={icons.map_pin}/>{@details.directions}</p>
  }
  if @is_editing {
    <EditTrackwayDialog id={id} details={@details} on.close={@is_editing = false}/>
  }
}
