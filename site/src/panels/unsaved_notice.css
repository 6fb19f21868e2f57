.unsaved { display: block; flex: none; max-height: 40%; margin: 0; padding-block: 6px; overflow: auto; border-radius: 0 }
