# Showroom Turn Rotation

An HTTP service that decides which car salesperson greets the next visitor. SPEC.md describes it.
