# Tunnel Condition Overlay

A TCP server that keeps the condition of tunnels' linings, and plans their repair.
