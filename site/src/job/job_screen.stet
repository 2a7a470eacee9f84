// Where the project manager sets up the job.
import /src/firms
import ../layout { Shell }
import ./firm_list { Firms }

view JobScreen() at "/job" in Shell {
  live all_firms = await Server.firms.list()

  <title>"Job setup"</title>
  <h1>"Job setup"</h1>
  <Firms all={@all_firms}/>
}
