// The checksums are those of the queue before it was tuned, which had a heap node for each entry.

expect plan_routes(side: 100) == 3549291873051152702
expect schedule_jobs(waiting: 3000, steps: 15_000) == -7183951738045690683
expect run_triage(seats: 1000, arrivals: 20_000, days: 1) == 2639144856466491217
