// Where the project manager sets up the job.
import editing { Draft }
import widgets/toasts
import /src/firms
import /src/job { Road }
import ../layout { Field, Shell }
import ./firm_list { Firms }
import ./kind_list { Kinds }
import ./revision_list { Revisions }

view JobScreen() at "/job" in Shell {
  live setup = await Server.job.setup()
  live all_firms = await Server.firms.list()

  <title>"Job setup"</title>
  <header>
    <hgroup>
      <h1>"Job setup"</h1>
      <p>"Foremen can ask for stakes once there's a road, a revision and a kind of stake."</p>
    </hgroup>
    <a class="button" href="/people">"Invite people"</a>
  </header>
  <div class="panels">
    <RoadForm road={@setup.road}/>
    <Revisions setup={@setup}/>
    <Kinds all={@setup.kinds}/>
    <Firms all={@all_firms}/>
  </div>
}

view RoadForm(road: Road?) {
  var draft = Draft.of(road)

  <section class="card stack">
    <hgroup><h2>"The road"</h2><p>"Stakes can be asked for between these points."</p></hgroup>
    <form
      edits={edit @draft}
      key={1}
      on.submit={
        await Server.job.set_road(form)
        toasts.show("The road is saved.", kind: :success)
      }
    >
      <Field label="Job name" value={edit @draft.name} required/>
      <div class="fields">
        <Field label="First point" inputmode="numeric" value={edit @draft.run.first} required/>
        <Field label="Last point" inputmode="numeric" value={edit @draft.run.last} required/>
      </div>
      <footer><button>"Save the road"</button></footer>
    </form>
  </section>
}
