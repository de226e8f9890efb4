import ./model { shallowest_bedrock }
import ./samples { FineEvent, Tempo, fine_site }

test "the rock may be just as shallow as the ground and the plow allow in every year" (
  events: List<FineEvent>,
  tempo: Tempo,
) {
  site = fine_site(events, tempo)
  needed = shallowest_bedrock(site)
  expect find_clash(Site { ..site, bedrock: needed }) is none
  if needed > 0 {
    expect find_clash(Site { ..site, bedrock: needed - 1 }) is not none
  }
}
