# Experiment Readiness Barrier

A TCP server that takes a facility's subsystems through the phases of an experiment. SPEC.md describes it, and NOTES.md has its rules.
