# Rain Moving Downriver

An HTTP service that carries reported rainfall down a river network, hour by hour. It keeps its data in Postgres. SPEC.md describes it.
