# How Claims Grow

An HTTP service that arranges property insurance payments by when the loss happened and how long they took, and projects what recent years will finally cost.
