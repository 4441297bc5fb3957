# Fine Schedule Site

An HTTP service that publishes a town's ordinance penalty schedules as pages. It keeps its data in Postgres 14 or later.
