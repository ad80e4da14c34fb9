// Where an organizer sees the school code, and makes, replaces or turns it off.
import calls
import widgets/dialog
import ../../src/school_code { Setting }

pub view SchoolCodePanel() {
  live setting = Server.school_code.setting()

  if @setting is some(setting) { <Panel setting={setting}/> }
}

view Panel(setting: Setting) {
  live decision = calls.deciding_on(setting)

  action replace_code() {
    skip if running

    detail = "The code on the flyers will stop working. Walkers who have been added will stay."
    if await dialog.confirm(
      "Replace the school code?",
      detail: detail,
      accept: "Replace",
      is_destructive: true,
    ) {
      await Server.school_code.make(@decision.seen)
    }
  }

  action turn_off() {
    skip if running

    detail = "Anyone will be able to add a walker, and this code can't be brought back."
    if await dialog.confirm(
      "Turn off the school code?",
      detail: detail,
      accept: "Turn off",
      is_destructive: true,
    ) {
      await Server.school_code.turn_off(@decision.seen)
    }
  }

  if setting.code is some(code) {
    <div class="card school-code">
      <p>
        "School code: " <code>{code}</code>
        <small class="hint">
          "Put it on the flyer. A family needs it to add its first walker."
        </small>
      </p>
      <div class="row screen-only">
        <button on.click={replace_code()}>"Replace code"</button>
        <button on.click={turn_off()}>"Turn off code"</button>
      </div>
    </div>
  } else {
    <div class="alert warning school-code">
      <p>"There's no school code, so anyone can add a walker."</p>
      <button on.click={await Server.school_code.make(@decision.seen)}>"Make a code"</button>
    </div>
  }
}
