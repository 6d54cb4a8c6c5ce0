# DSC Run Notebook

An HTTP service that keeps a lab's differential scanning calorimetry runs.
