.record { overflow-wrap: anywhere }
.reason { white-space: pre-line }
