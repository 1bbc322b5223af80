// Works through a campaign's files, and tells the crew what became of each.
import io
import ./campaign { Campaign }
import ./inputs { Mistake }
import ./results

pub fn run(campaign: Campaign) {
  for name in io.list_names(campaign.folder) { handle(campaign, name) }
}

fn handle(campaign: Campaign, name: Str) {
  if not campaign.has_observation_file(name) { return }
  outcome = campaign.process(name) catch Mistake(mistake) {
    Log.line("{name}: not converted: {mistake}")
    return
  }

  match outcome {
    :written(rows) => Log.line("{name}: converted: {results.summary(rows)}")
    :already_written => {}
    :outdated => Log.line("{name}: its earlier results no longer match, and were left as they are")
  }
}
