# Load Test Crew Conductor

An HTTP service that divides a planned load test among generator machines. SPEC.md describes it.
