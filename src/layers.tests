import graph { Graph }
import ./sketches { all_goals, consequences, grown }

test "a step that's said to do without a goal follows without any of its dominators" (seed: Int) {
  web = if each(true, false) { grown(seed, 20) } else { sketches.pruned(seed, 20) }
  edges = sketches.standing_routes(web)
    .flat_map(route => route.steps.map(step => (Int(route.goal), Int(step))))
  links = Graph.from_edges(web.goals.size, edges) else panic("the steps are in range")
  dominators = Dominance.of(links, edges, proof_web.theorem)
  is_given = all_goals(web).map(goal => web.has_attempts_left(goal))
  layers = Layers.of(web, is_given, dominators)
  for goal in all_goals(web) {
    above = all_goals(web).filter(other => dominators.dominates(other, goal))
    usable = consequences(web, all_goals(web).filter(other => is_given[other]), above)
    for step in all_goals(web) {
      if layers.can_do_without(step, goal) { expect usable.has(step) }
    }
  }
}
